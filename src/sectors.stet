// Which assets are in the same sector.
import ./csv_file { BadFile }

// `by_asset` has each asset's sector, in the order of the matrix. An asset with none is alone.
pub type Sectors { by_asset: List<Text?> }

pub fn all_in_one(size: Size) -> Sectors { Sectors { by_asset: List.filled_by(size, _ => "all") } }

// Reads rows of an asset and its sector.
pub fn decode(text: Str, names: [Text]) -> Sectors {
  rows = csv_file.rows(text)
  if rows.is_empty() or rows[0].map(cell => cell.lower_ascii()) != ["asset", "sector"] {
    fail BadFile { message: "its first line has to be asset,sector" }
  }

  var by_asset = List<Text?>.filled(names.size, none)
  for row in rows[1..] {
    [name, sector] = row
      else fail BadFile { message: "the row for {row[0]} doesn't have two cells" }
    asset = names.find(name) else fail BadFile { message: "{name} isn't in the matrix" }
    if by_asset[asset] is not none { fail BadFile { message: "{name} is listed twice" } }
    if sector.is_empty() { fail BadFile { message: "{name} has a blank sector" } }
    by_asset[asset] = sector
  }

  Sectors { by_asset }
}

// Every asset of this asset's sector, including itself.
pub fn Sectors.peers(self, asset: Size) -> List<Size> {
  sector = @by_asset[asset] else return [asset]
  List.filled_by(@by_asset.size, other => Size(other)).filter(other => @by_asset[other] == sector)
}
