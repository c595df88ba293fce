// Which assets are in the same sector.
import ./csv_file { BadFile, Form }

// `by_asset` has each asset's sector, in the order of the matrix. An asset with none is alone.
pub type Sectors { by_asset: List<Text?> }

pub fn all_in_one(size: Size) -> Sectors { Sectors { by_asset: List.filled_by(size, _ => "all") } }

const form = Form { columns: ["asset", "sector"], width: "two" }

// Reads rows of an asset and its sector.
pub fn decode(text: Str, names: [Text]) -> Sectors {
  var by_asset = List<Text?>.filled(names.size, none)
  csv_file.each_asset_row(text, form, names, (asset, row) => {
    sector = row[1]
    if sector.is_empty() {
      fail BadFile { message: "{names[asset]} has a blank sector" }
    }

    by_asset[asset] = sector
  })

  Sectors { by_asset }
}

// Every asset of this asset's sector, including itself.
pub fn Sectors.peers(self, asset: Size) -> List<Size> {
  sector = @by_asset[asset] else return [asset]
  List.filled_by(@by_asset.size, other => Size(other)).filter(other => @by_asset[other] == sector)
}
