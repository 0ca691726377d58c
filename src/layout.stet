// Plans a whole firmware, or the one region of --only. The proofs here join those about one region
// into the rules of NOTES.md.
import ./matching { Located }
import ./plan { Plan }
import ./problem { Region }
import ./search { Verdict }
import ./survey { Survey }

pub fn plan_firmware(survey: Survey, only: Region?) -> Verdict {
  proved require if only is some(region) { survey.note.regions.has(region) }
  claim if result is :fits(plans) { are_plans_for(survey, only, plans) }
  claim if result is :no_fit(misses) {
    every miss in misses {
      survey.note.regions.has(miss.problem.region)
        and (only is none or only == miss.problem.region)
        and survey.is_problem_in(miss.problem.region, miss.problem, only)
    }
  }

  search.plan_regions(survey.problems(only))
}

spec fn are_plans_for(survey: Survey, only: Region?, plans: [Plan]) -> Bool {
  match only {
    none => plans.size == survey.note.regions.size and every p, plan in plans {
      survey.is_problem_in(survey.note.regions[p], plan.problem, none)
    }
    some(region) => plans.size == 1
      and survey.note.regions.has(region)
      and survey.is_problem_in(region, plans[0].problem, only)
  }
}

// Every buffer of the note, or with --only of that region, gets an aligned address, wholly inside
// the region that it was to go in.
pub proof fn each_buffer_is_placed(survey: Survey, only: Region?, plans: [Plan], one: Located) {
  require are_plans_for(survey, only, plans), survey.located.has(one)
  require only is none or only == one.region
  claim any plan in plans {
    plan.problem.region == one.region and any i, start in plan.starts {
      plan.problem.buffers[i] == one.buffer
        and start % one.buffer.alignment == 0
        and one.region.span.start <= start
        and start + one.buffer.size <= one.region.span.end
    }
  }

  prove survey.note.regions.has(one.region)

  if survey.planned_regions(only).find(one.region) is some(p) {
    prove plans[p].problem.buffers.has(one.buffer)
    if plans[p].problem.buffers.find(one.buffer) is some(i) {
      prove plans[p].starts[i] % one.buffer.alignment == 0
    }
  }
}

// The ith buffer of the pth plan.
pub spec data Slot { p: Int, i: Int }

spec fn Slot.is_in(self, plans: [Plan]) -> Bool {
  0 <= @p < plans.size and 0 <= @i < plans[@p].problem.buffers.size
}

// Only the note's buffers get addresses, and none gets two.
pub proof fn each_buffer_is_placed_once(
  survey: Survey,
  only: Region?,
  plans: [Plan],
  a: Slot,
  b: Slot,
) {
  require are_plans_for(survey, only, plans), a.is_in(plans), b.is_in(plans)
  claim any one in survey.located { one.buffer == plans[a.p].problem.buffers[a.i] }
  claim if plans[a.p].problem.buffers[a.i] == plans[b.p].problem.buffers[b.i] { a == b }
}

// In any mode, a byte that a live buffer uses isn't fixed, and belongs to no other live buffer,
// whichever region that's in.
pub proof fn a_byte_has_one_owner(
  survey: Survey,
  only: Region?,
  plans: [Plan],
  mode: Text,
  address: i128,
  a: Slot,
  b: Slot,
) {
  require are_plans_for(survey, only, plans), a.is_in(plans), b.is_in(plans)
  require plans[a.p].problem.buffers[a.i].is_live_in(mode), plans[a.p].puts(a.i, address)
  claim not survey.is_fixed(address)
  claim if plans[b.p].problem.buffers[b.i].is_live_in(mode) and plans[b.p].puts(b.i, address) {
    a == b
  }
}

// With --only, a buffer that goes in another region gets no address, and no buffer lands on a byte
// that it has now.
pub proof fn other_buffers_are_left_alone(
  survey: Survey,
  only: Region,
  plans: [Plan],
  other: Located,
  a: Slot,
) {
  require are_plans_for(survey, only, plans), a.is_in(plans)
  require survey.located.has(other), other.region != only
  claim plans[a.p].problem.buffers[a.i] != other.buffer
  claim every address: i128 {
    if other.buffer.old_start is some(start) and start <= address < start + other.buffer.size {
      not plans[a.p].puts(a.i, address)
    }
  }
}

// No buffer lands on a byte unless a described buffer had it, or the note calls it padding or free.
pub proof fn a_byte_is_used_only_if_offered(
  survey: Survey,
  only: Region?,
  plans: [Plan],
  address: i128,
  a: Slot,
) {
  require are_plans_for(survey, only, plans), a.is_in(plans), plans[a.p].puts(a.i, address)
  claim is_buffer_or_padding(survey, address)
    or any region in survey.note.free_regions { region.span.has(address) }

  prove survey.planned_regions(only)[a.p].span.has(address) and not survey.is_fixed(address)
}

// Whichever regions the note calls free, no buffer lands on a reservation, a load image, a variable
// that wasn't described, or the rest of a section.
pub proof fn free_lines_free_nothing_in_use(
  survey: Survey,
  only: Region?,
  plans: [Plan],
  address: i128,
  a: Slot,
) {
  require are_plans_for(survey, only, plans), a.is_in(plans), plans[a.p].puts(a.i, address)
  claim every reservation in survey.note.reservations { not reservation.span.has(address) }
  claim every image in survey.firmware.load_images { not image.span().has(address) }
  claim every symbol in survey.firmware.symbols {
    if symbol.span().has(address) {
      any one in survey.located { one.symbol == symbol }
    }
  }

  claim every section in survey.firmware.sections {
    if section.span().has(address) { is_buffer_or_padding(survey, address) }
  }

  prove not survey.is_fixed(address)
}

spec fn is_buffer_or_padding(survey: Survey, address: i128) -> Bool {
  (any one in survey.located { one.symbol is some(symbol) and symbol.span().has(address) })
    or any padding in survey.note.paddings { padding.span.has(address) }
}

// A 32-bit firmware never gets a buffer with a byte that it can't address.
pub proof fn a_byte_can_be_addressed(
  survey: Survey,
  only: Region?,
  plans: [Plan],
  address: i128,
  a: Slot,
) {
  require are_plans_for(survey, only, plans), a.is_in(plans), plans[a.p].puts(a.i, address)
  claim if survey.firmware.is_32_bit { address <= 0xffff_ffff }
}
