// A small receiving program. It reads UTF-8 from standard input in place of a radio, and prints each
// new version of each bulletin.
#include <inttypes.h>
#include <locale.h>
#include <stdio.h>
#include <wchar.h>
#include "mender.h"

enum { UNREADABLE = 0xFFFD };

// Reads one character, and returns false at the end of the input.
static bool read_radio(uint32_t *code) {
  mbstate_t state = {0};
  *code = UNREADABLE;
  for (bool is_first = true;; is_first = false) {
    int next = getchar();
    if (next == EOF) return !is_first;

    char byte = (char)next;
    wchar_t decoded;
    size_t outcome = mbrtowc(&decoded, &byte, 1, &state);
    if (outcome == (size_t)-2) continue;  // The character has more bytes.
    if (outcome != (size_t)-1) *code = (uint32_t)decoded;
    else if (!is_first) ungetc(next, stdin);  // This byte may begin the next character.
    return true;
  }
}

static const char *state_name(mender_State state) {
  switch (state) {
    case mender_State_verified: return "verified";
    case mender_State_mismatched: return "mismatched";
    case mender_State_unchecked: break;
  }
  return "unchecked";
}

static void show_and_drop(mender_BulletinOrNone result) {
  if (!result.is_some) return;

  mender_Bulletin *bulletin = &result.value;
  if (bulletin->serial.is_some) printf("== #%04" PRId64, bulletin->serial.value);
  else printf("== No serial number");

  size_t confirmed = 0;
  for (size_t i = 0; i < bulletin->quantities.size; i++) {
    confirmed += bulletin->quantities.data[i].is_confirmed;
  }
  printf(", copies: %" PRId64 ", quantities confirmed: %zu of %zu, %s\n", bulletin->copies,
         confirmed, bulletin->quantities.size, state_name(bulletin->state));

  mender_Text text = mender_Bulletin_marked_text(bulletin);
  fwrite(text.data, 1, text.size, stdout);
  putchar('\n');
  fflush(stdout);
  mender_drop_Text(&text);
  mender_drop_Bulletin(bulletin);
}

int main(void) {
  if (!setlocale(LC_CTYPE, "C.UTF-8")) {
    fputs("listen: the C.UTF-8 locale is missing\n", stderr);
    return 1;
  }

  mender_Limits limits = mender_Limits_standard();
  mender_Receiver receiver;
  mender_Receiver_new(&limits, &receiver);

  uint32_t code;
  while (read_radio(&code)) show_and_drop(mender_Receiver_push(&receiver, code));
  show_and_drop(mender_Receiver_flush(&receiver));
  mender_drop_Receiver(&receiver);

  if (ferror(stdin) || ferror(stdout)) {
    fputs("listen: couldn't read the input or write the output\n", stderr);
    return 1;
  }
}
