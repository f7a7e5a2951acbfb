// Reads the file that a mechanic fills in.
import json { Json }
import ./drive { Drive, Scooter }
import ./duty { Duty }
import ./ranking { Stock }

pub const example: Str = embed "../examples/ojek.json"

data Written { scooter: Scooter, duty: Duty, stock: Stock }

Written is Json

pub data Sheet { drive: Drive, duty: Duty, stock: Stock }
pub data Invalid { message: Text }

// Unknown names are refused, or a misspelled `load_kg` would quietly leave a passenger behind.
pub fn parse(source: [u8]) -> Sheet {
  written = decode(source) catch e {
    fail Invalid { message: if e.path.is_empty() { "{e.reason}" } else { "{e.path}: {e.reason}" } }
  }

  drive = Drive(written.scooter) catch misfit {
    fail Invalid { message: "scooter.pulleys: {misfit.message}" }
  }

  Sheet { drive, duty: written.duty, stock: written.stock }
}

fn decode(source: [u8]) -> Written {
  document = json.parse_with(source, json.Options { allow_comments: true })
  document.root().decode_strict<Written>(accepts_non_finite: false)
}
