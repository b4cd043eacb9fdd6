// The squares that there are to play in. Each stone is its height, and then . for paving, o for a
// drain, T for a table or # for a planter.
import ./square { Square, from_plan }

pub table Plaza | title: Str {
  piazza        | "Piazza Vaniglia"
  steps         | "Pistachio Steps"
  market        | "Mango Market"
}

pub fn Plaza.square(self) -> Square {
  match self {
    :piazza => from_plan(piazza_plan)
    :steps => from_plan(steps_plan)
    :market => from_plan(market_plan)
  }
}

const piazza_plan = """
  4# 4. 4. 4. 4. 4. 4. 4. 4. 4. 4#
  4# 4. 4. 4. 4. 4. 4. 4. 4. 4. 4#
  3. 3. 3# 3# 3. 3o 3. 3# 3# 3. 3.
  2. 2. 2T 2# 2. 2. 2. 2# 2T 2. 2.
  2o 2. 2. 2. 2. 2# 2. 2. 2. 2. 2o
  1. 1. 1# 1T 1. 1. 1. 1T 1# 1. 1.
  1T 1. 1# 1# 1. 1. 1. 1# 1# 1. 1T
  0# 0. 0. 0T 0. 0o 0. 0T 0. 0. 0#
  """

const steps_plan = """
  6# 6. 6. 6. 6. 6. 6. 6. 6. 6. 6#
  5. 5. 5. 5# 5. 5. 5# 5# 5. 5. 5.
  4. 4# 4T 4# 4. 4. 4. 4. 4. 4# 4.
  3. 3. 3. 3. 3. 3# 3o 3. 3T 3# 3.
  2. 2o 2# 2# 2. 2T 2# 2. 2. 2. 2.
  1. 1. 1T 1# 1. 1. 1# 1. 1# 1. 1T
  1# 1. 1. 1. 1. 1. 1. 1. 1# 1. 1.
  0T 0. 0# 0. 0o 0# 0T 0. 0. 0T 0#
  """

const market_plan = """
  4# 4. 4. 4. 4. 4. 4. 4. 4. 4. 4#
  3. 3. 3. 3. 3. 3# 3. 3. 3. 3. 3.
  3# 3. 2. 2. 2# 2# 2. 2o 2# 3. 3.
  3T 2. 2o 2. 2T 2# 2. 2. 2. 2. 3T
  2# 2. 1. 1. 1. 1. 1. 1# 2T 2. 2#
  2. 2. 1# 1. 1. 1o 1. 1# 1# 1. 1.
  1T 1. 1# 1T 0. 0. 0. 1T 1. 1. 1.
  1# 1. 1. 1. 0# 0T 0# 0# 1. 1# 1#
  """
