import ./plan
import ./study { Study }

// It has a cell in every state, a culvert to the sea and one within the dock, and two moorings.
const varied_dock: [u8] = embed "../test/varied-dock.json"

pub fn varied_study() -> Study { Study(plan.parse(varied_dock), 2) }
