// Mends radio bulletins by voting among their garbled copies.
