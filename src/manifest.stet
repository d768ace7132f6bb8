// Reads an image's folder: image.json, and the file that each of its sections names.
import io
import json { Json }
import server/config
import ./chip { Block, BlockCount, Chip }

pub type Name = Text where is_name(it), "must be 1 to 32 letters, digits, '_', '-' or '.'"
pub type Copies = Int where 1 <= it <= 255
pub type Spares = Int where 0 <= it <= chip.max_blocks

pub fn is_name(text: Str) -> Bool {
  1 <= text.size <= 32
    and text.bytes.all(c => c.is_letter() or c.is_digit() or c is '_' | '-' | '.')
}

// What image.json says about one section.
pub data Rules is Json {
  name: Name,
  file: Text,
  copies: Copies = 1,
  starts: List<Block> = [],  // the first block of each copy, for as many copies as have a fixed one
  unbroken: Bool = false,
  spares: Spares = 0,  // for each copy

  // slots.stet checks the ranges of these two, so that its message can name the section.
  slots: List<Int>? = none,  // the first block of each, in the order that the ROM tries them
  min_copies: Int? = none,
}

data Listing is Json { chip: Chip, sections: List<Rules> }

pub data Section { rules: Rules, content: List<u8> }
pub data Manifest { chip: Chip, sections: List<Section> }

// A mistake in the image, which the operator has to mend.
pub data InvalidImage { reason: LogLine }

pub InvalidImage is Shown {
  fn text(self) -> LogLine { @reason }
}

pub fn too_large() -> InvalidImage {
  InvalidImage { reason: "the image is too large for the memory, which STET_MEMORY sets" }
}

pub fn load(folder: Path) -> Manifest {
  // The rules are those that were decoded, and each section has the bytes of the file that it
  // names.
  claim if succeeds {
    any json.decode_strict<Listing>(_) returned listing {
      result.chip == listing.chip and result.sections.map(each => each.rules) == listing.sections
    }
  }

  claim if succeeds {
    every each in result.sections {
      any Path.resolve_inside(base, name) returned path {
        base == folder and name == each.rules.file and io.read(path, _) returned each.content
      }
    }
  }

  text = io.read("{folder}/image.json") catch e { fail InvalidImage { reason: "{e}" } }
  listing = json.decode_strict<Listing>(text) catch e {
    fail InvalidImage { reason: "image.json: {e}" }
  }

  var sections = List<Section>()
  for rules in listing.sections {
    path = folder.resolve_inside(rules.file) catch e {
      fail InvalidImage {
        reason: "the file of section {rules.name} isn't in the image's folder: {e}",
      }
    }

    // Nothing else would stop a file from taking all of the machine's memory.
    stat = io.stat(path) catch e { fail InvalidImage { reason: "{e}" } }
    if stat is some(file) and not config.has_memory_for_growth(file.size) { fail too_large() }
    content = io.read(path) catch e { fail InvalidImage { reason: "{e}" } }
    sections.push(Section { rules, content })
  }

  Manifest { chip: listing.chip, sections }
}
