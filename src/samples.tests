// Images for the tests of several modules.
import ./chip { Chip }
import ./image { Image }
import ./manifest { Manifest, Rules, Section }

pub const small_chip = Chip { blocks: 16, pages_per_block: 4, page_size: 32 }

// No two pages of these sections are the same, within a section or between two.
pub fn section(rules: Rules, size: Size) -> Section {
  Section {
    rules,
    content: List.filled_by(size, at => if at % 2 == 0 { rules.name[0] } else { u8.wrap(at / 7) }),
  }
}

pub fn rules(name: Str) -> Rules { Rules { name, file: "unused" } }

// On `small_chip`, each boot copy fills 1 block, the kernel 3 and the files 2.
pub fn sample_sections() -> List<Section> {
  [
    section(Rules { ..rules("boot"), copies: 2, starts: [0] }, 70),
    section(Rules { ..rules("kernel"), unbroken: true, spares: 1 }, 300),
    section(Rules { ..rules("files"), spares: 1 }, 256),
  ]
}

pub fn image_of(sections: [Section], shape: Chip = small_chip) -> Image {
  Image(Manifest { chip: shape, sections: copy sections })
}

// Returns why an image of these sections is refused, or "accepted".
pub fn refusal(sections: [Section], shape: Chip = small_chip) -> Text {
  _ = image_of(sections, shape) catch e { return e.reason.unquoted() }
  "accepted"
}
