// What the birds are called. The shore keeps their eggs for ever, so a name that comes round again
// gets a numeral.

const plants = """
  Sorrel Tansy Bryony Fern Willow Sedge Clover Yarrow Hazel Iris Teasel Mallow Rush Comfrey
  Betony Alder Vetch Poppy Osier Cress Aster Bramble Campion Daisy Elder Fennel Gentian Heather
  Ivy Juniper Laurel Madder Nettle Olive Pansy Quince Rowan Saffron Thyme Viola Woad Anise Briar
  Cicely Dill Erica Flax Ginger Holly Lily Marigold Myrtle Primrose Rue Sage Senna Thistle
  Verbena Zinnia
  """

const schemers = """
  Circe Medea Morgana Vesper Delilah Livia Salome Hecate Lucrezia Milady Calypso Eris Nimue
  Pandora Sibyl Tamora Zenobia Agrippina Carmen Regan Lilith Moriah Nyx
  """

const numerals: List<(Int, Text)> = [
  (1000, "M"), (900, "CM"), (500, "D"), (400, "CD"), (100, "C"), (90, "XC"), (50, "L"), (40, "XL"),
  (10, "X"), (9, "IX"), (5, "V"), (4, "IV"), (1, "I"),
]

pub fn warbler(id: Int) -> Text { pick(plants, id) }

pub fn cuckoo(id: Int) -> Text { pick(schemers, id) }

fn pick(names: Str, id: Int) -> Text {
  all = names.words().list()
  (name, round) = (all[id.floor_mod(all.size)], id / all.size + 1)
  if round == 1 { name } else { "{name} {roman(round)}" }
}

fn roman(number: Int) -> Text {
  var left = number, text = ""
  for (value, letters) in numerals {
    text.add(letters.repeat(left / value))
    left %= value
  }

  text
}
