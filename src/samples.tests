// Generated statements and layouts that are small enough for rows to meet the foot of a page often.
import sim
import ./pages { Geometry, Rules }
import ./statements { Section, Statement }

pub fn any_section(max_entries: Int) -> Section {
  entries = List.filled_by(Sim.below(max_entries + 1), _ => any_height())
  has_total = entries.is_empty() or Sim.below(2) == 0
  Section { heading: any_height(), entries, total: if has_total { any_height() } else { none } }
}

fn any_height() -> statements.Height { u16(1 + Sim.below(5)) }

pub fn any_statement(max_entries: Int) -> Statement {
  Statement { id: "any", sections: List.filled_by(1 + Sim.below(3), _ => any_section(max_entries)) }
}

pub fn any_rules() -> Rules {
  Rules { keep_with_heading: 1 + Sim.below(3), keep_with_total: 1 + Sim.below(3) }
}

pub fn any_geometry() -> Geometry {
  Geometry {
    first_page: u16(Sim.below(40)),
    later_pages: u16(8 + Sim.below(32)),
    row_padding: u16(Sim.below(3)),
    section_gap: u16(Sim.below(4)),
  }
}
