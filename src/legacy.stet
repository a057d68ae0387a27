// The old C module in legacy/, which legacy.c connects to this port. It still packs every log, and
// its reader is kept to compare the new one with.
import glue
import ./raw

pub port Legacy {
  pack(holes: [raw.Hole]) readonly -> List<u8> fails glue.LibraryError
  read(log: [u8]) readonly -> List<raw.Hole> fails raw.Damage
}
