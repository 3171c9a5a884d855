// The apartments that scenes start from. In each, Ann is the keeper, the tank holds 20 minutes and
// regains one in every two, and it's 4:00 on Monday, March 1 in New York.
import server/scenarios { TestClient }
import ../../share/routine { Days }
import ../../share/water { Slot, slot }
import ../apartments { keeper }
import ../roommates { moved_in }
import ../showers { mondays, reserving }

// Bo has this shower on these days, and Ann has none.
pub fn ann_and_bo(days: Days, shower: Slot) -> (TestClient, TestClient) {
  ann = keeper("ann")
  bo = moved_in("bo", ann)
  bo.send(reserving(days, shower))
  (ann, bo)
}

// Their showers on Mondays, in the two apartments below.
pub const anns = slot(6, 30, 10)
pub const bos = slot(6, 50, 8)
pub const cys = slot(7, 15, 12)

// Ann also has 8:00–8:10 on Tuesdays, and Cy has no shower.
pub fn ann_bo_and_cy() -> (TestClient, TestClient, TestClient) {
  ann = keeper("Ann")
  (bo, cy) = (moved_in("Bo", ann), moved_in("Cy", ann))
  ann.send(reserving([mondays], anns))
  ann.send(reserving([:weekly(:tuesday)], slot(8, 0, 10)))
  bo.send(reserving([mondays], bos))
  (ann, bo, cy)
}

pub data Roommates { ann: TestClient, bo: TestClient, cy: TestClient, di: TestClient }

// There's little water to spare, and Di has no shower.
pub fn monday_morning() -> Roommates {
  ann = keeper("Ann")
  (bo, cy, di) = (moved_in("Bo", ann), moved_in("Cy", ann), moved_in("Di", ann))
  ann.send(reserving([mondays], anns))
  bo.send(reserving([mondays], bos))
  cy.send(reserving([mondays], cys))
  Roommates { ann, bo, cy, di }
}
