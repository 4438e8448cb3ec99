// Helpers that the tests share.

import ./catalog { Catalog }
import ./groups { group_items }
import ./problem { Problem }

pub fn catalog_of(problem: Problem) -> Catalog {
  Catalog(problem.capacity, group_items(problem).groups)
}
