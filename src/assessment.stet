// A matrix together with what's been worked out about it, so that the two can't get out of step.
import ./matrix { Matrix }
import ./validity { Check }

pub type Assessment { pub readonly matrix: Matrix, pub readonly check: Check }

pub fn Assessment.new(take matrix: Matrix) -> Assessment {
  check = validity.check(matrix)
  Assessment { matrix, check }
}

pub fn Assessment.is_valid(self) -> Bool { @check.verdict.is_valid }
