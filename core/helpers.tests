import ./dossier { Dossier }
import ./edges { Edges }
import ./grid { Grid }
import ./headers { Header }
import ./scanner { Reception }
import ./wire { Serial }

// Makes a copy from a sketch such as "7 7|BOIL WA~". The numbers before a bar are its header's
// tags, and a ~ shows that the marker on that side wasn't found.
pub fn reception_of(sketch: Str, sending: Int = 0) -> Reception {
  (before, after) = sketch.cut('|')
  (tags, text) = if after is some(rest) { (before, rest) } else { ("", before) }
  Reception {
    text: text.trim_chars("~").char_list(),
    sending,
    header: Header { tags: tags.words().filter_map(tag => Serial.of(try tag.to_int())) },
    edges: Edges { has_start: not text.starts_with("~"), has_end: not text.ends_with("~") },
  }
}

// The copies are from sendings 1, 2 and so on.
pub fn grid_of(sketches: [Str]) -> Grid {
  var copies = Grid.new(1)
  for at, sketch in sketches { copies.add(reception_of(sketch, at + 1)) }
  copies
}

pub fn dossier_of(sketches: [Str]) -> Dossier {
  var filed = Dossier.new(1)
  for at, sketch in sketches { filed.add(reception_of(sketch, at + 1), max_copies: 9) }
  filed
}
