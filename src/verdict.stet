// The words of a board's verdict, for its last line and for the log.
import ./image { Image }
import ./placement { Placement }
import ./planner { Misfit }

// Returns the end of a bootable board's log line, which is empty if it has every copy.
pub fn describe_shortfalls(firmware: Image, placed: Placement) -> LogLine {
  proved require placed.is_of(firmware)
  claim never panics

  // A section's last copy has the highest number.
  var counts = List<u8>.filled(firmware.quotas.size, 0)
  for at, piece in firmware.pieces {
    if piece.role is :slot(quota) and placed.copy_numbers[at] is some(number) {
      counts[quota] = number
    }
  }

  var line: LogLine = "", lead: LogLine = ", with"
  for at, quota in firmware.quotas {
    if counts[at] == quota.copies { continue }
    line.add("{lead} {counts[at]} of {quota.copies} copies of {quota.name}")
    lead = ","
  }

  line
}

// Why the image can't go on a board.
pub type Rejection = wrong_chip | no_layout(Misfit)

pub table code(rejection: Rejection) -> Str {
  :wrong_chip                       => "wrong-chip"
  :no_layout(:too_few_slots(_, _))  => "too-few-slots"
  :no_layout(:too_few_blocks(_, _)) => "too-few-blocks"
  :no_layout(:fixed_block(_, _, _)) => "fixed-block"
  :no_layout(:no_run(_, _))         => "no-run"
  :no_layout(:crowded_runs(_))      => "crowded-runs"
}

pub fn explain(firmware: Image, rejection: Rejection) -> Text {
  proved require if rejection is :no_layout(misfit) { can_explain(firmware, misfit) }
  claim never panics

  match rejection {
    :wrong_chip => "the image is for {firmware.chip.describe()}"
    :no_layout(misfit) => explain_misfit(firmware, misfit)
  }
}

// The misfit names only this image's pieces and its table.
pub spec fn can_explain(firmware: Image, misfit: Misfit) -> Bool {
  match misfit {
    :too_few_slots(quota, _) => quota < firmware.quotas.size
    :too_few_blocks(needed, good) => needed > good >= 0
    :fixed_block(piece, _, _) | :no_run(piece, _) => piece <= firmware.pieces.size
    :crowded_runs(pieces) => every piece in pieces { piece <= firmware.pieces.size }
  }
}

pub fn explain_misfit(firmware: Image, misfit: Misfit) -> Text {
  proved require can_explain(firmware, misfit)
  claim never panics

  match misfit {
    :too_few_slots(at, good) => {
      quota = firmware.quotas[at]
      "{quota.name} needs {quota.min_copies} of its {quota.slots} slots, and can use {good}"
    }
    :too_few_blocks(needed, good) => {
      // The planner counts every block of a slot as both needed and good.
      in_slots =
        firmware.pieces.sum(piece => if piece.role is :slot(_) { piece.need.size() } else { 0 })
      which = if firmware.quotas.is_empty() {
        "good blocks"
      } else {
        "good blocks outside its slots"
      }

      "the image needs {needed - in_slots} {which}, and the chip has {good - in_slots}"
    }
    :fixed_block(piece, block, obstacle) => {
      why = match obstacle {
        :bad => "is bad"
        :taken => "another fixed section needs too"
        :missing => "is past the end of the chip"
      }

      "{title(firmware, piece)} needs block {block}, which {why}"
    }
    :no_run(piece, longest) => {
      length = firmware.needs()[piece].size()
      name = title(firmware, piece)
      "{name} needs {length} blocks in a row, and the longest free run has {longest}"
    }
    :crowded_runs(pieces) => {
      titles = pieces.map(piece => title(firmware, piece)).join(", ")
      "the free runs can't hold all of these unbroken: {titles}"
    }
  }
}

fn title(firmware: Image, at: Size) -> Text {
  if at == firmware.pieces.size { return "the layout table" }
  piece = firmware.pieces[at]
  has_twin = firmware.pieces.count(other => other.name == piece.name) > 1
  if has_twin and piece.role is :numbered(number) {
    "{piece.name} copy {number}"
  } else {
    piece.name
  }
}
