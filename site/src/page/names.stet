// What the birds are called. A name comes round again long after its last owner has gone.

const plants = """
  Sorrel Tansy Bryony Fern Willow Sedge Clover Yarrow Hazel Iris Teasel Mallow Rush Comfrey
  Betony Alder Vetch Poppy Osier Cress Aster Bramble Campion Daisy Elder Fennel Gentian Heather
  Ivy Juniper Laurel Madder Nettle Olive Pansy Quince Rowan Saffron Thyme Viola Woad Anise Briar
  Cicely Dill Erica Flax Ginger Holly Lily Marigold Myrtle Primrose Rue Sage Senna Thistle
  Verbena Zinnia
  """

const schemers = """
  Circe Medea Morgana Vesper Delilah Livia Salome Hecate Lucrezia Milady Calypso Eris Nimue
  Pandora Sibyl Tamora Zenobia Agrippina Carmen Regan Lilith Moriah Nyx
  """

pub fn warbler(id: Int) -> Text { pick(plants, id) }

pub fn cuckoo(id: Int) -> Text { pick(schemers, id) }

fn pick(names: Str, id: Int) -> Text {
  all = names.words().list()
  all[id.floor_mod(all.size)]
}
