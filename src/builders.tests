// Builds the parts of a plan that several modules' tests need.
import ./basin { Depth }
import ./network { Culvert }
import ./plan { Candidate }

pub fn culvert(
  from: Size,
  to: Size,
  width: F64 = 1.0,
  height: F64 = 1.0,
  length: F64? = none,
  floor_depth: Depth? = none,
) -> Culvert {
  Culvert { from, to, width, height, length, floor_depth }
}

pub fn candidate(culvert: Culvert, name: plan.Name = "Cut", cost: plan.Cost = 1) -> Candidate {
  Candidate { name, cost, culvert }
}
