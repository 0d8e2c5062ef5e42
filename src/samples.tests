// The samples that the tests share.
import ./plan
import ./study { Study }

const plans = embed "../test/plans/"

// Each is named for its plan, and then after a dot for each option that it was run with.
const reports = embed "../test/reports/"

fn contents_of(folder: [(Str, [u8])], name: Str) -> List<u8> {
  (_, contents) = folder.first_where(file => file.0 == name) else panic("there's no such sample")
  contents
}

pub fn plan_file(name: Str) -> List<u8> { contents_of(plans, "{name}.json") }
pub fn report_file(name: Str) -> List<u8> { contents_of(reports, "{name}.txt") }

// It has a cell in every state, a culvert to the sea and one within the dock, and two moorings.
pub fn varied_study() -> Study { Study(plan.parse(plan_file("varied-dock")), 2) }
