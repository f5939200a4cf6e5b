// Invents surnames that can be said aloud: a consonant, a vowel, a consonant and an ending.
import random { Rng }

const openings = "BDFGHJKLMNPRSTVW"
const vowels = "AEIOU"

// These would make words that nobody wants to find in a puzzle.
const avoided =
  "BONER BUM DILD FANN HEBE HOMO HOR JIS KILL KUM KUN LES MORON MURD PED PERV SEME SOD TURD WILL"

table closings(width: Size) -> Str {
  6    => "DLMNRS"
  else => "BDLMNRSV"
}

table endings(width: Size) -> Str {
  4    => "A E I O U Y"
  5    => "AL AN AR AY EK EL EN ER ET EY IK IN IO OK ON OR OT OW UM"
  else => "BEK BER BOW DAL DEN DER DON FIN FOR HAM KEL KIN LAN LER LEY LIN LOW MAN MER MOR NEY NIK SEN SON TER TIN TON VAL VIK WAY WEL WIN"
}

fn any_letter(edit rng: Rng, letters: Str) -> u8 { letters[rng.below(letters.size)] }

pub fn invent(edit rng: Rng, width: Size) -> List<u8> {
  choices = endings(width).words().list()
  stem = [
    any_letter(edit rng, openings),
    any_letter(edit rng, vowels),
    any_letter(edit rng, closings(width)),
  ]
  concat([stem, choices[rng.below(choices.size)]])
}

// Gives a name some of the parts of another, and keeps its ending whole.
pub fn blend(edit rng: Rng, name: [u8], other: [u8]) -> List<u8> {
  cuts = [0, 1, 2, 3, name.size]
  first = rng.below(4)
  (from, to) = (cuts[first], cuts[rng.between(first + 1, 4)])
  concat([name[..from], other[from..to], name[to..]])
}

pub fn is_polite(name: [u8]) -> Bool {
  not avoided.words().list().any(word => name.starts_with(word))
}

test "an invented or blended name has the width that was asked for" (seed: u32) {
  var rng = random.new(seed)
  width = each(4, 5, 6)
  (first, second) = (invent(edit rng, width), invent(edit rng, width))
  expect first.size == width and blend(edit rng, first, second).size == width
}
