// Where a case goes, and when it's split. src/store.tests has the finer rules.
import server/scenarios { CommandResult }
import ../main { example, expect_night }
import ../store_files { StoreFiles }

test "a case is split for a shelf or a display if that's worthwhile, and never for a ledge"
    with scenarios {
  counts = """
    shelf,sku,units,facings,expires
    A1,BEANS,42,4,
    TOP1,BEANS,0,,
    END1,COLA,2,1,
    A1,COLA,0,1,

    """
  input = "C1 BEANS 25\nC2 BEANS 24\nC3 BEANS 54\nC4 BEANS 53\nC5 COLA 100\n"
  stdout = """
    C1 BEANS 25 -> 25 to ledge TOP1
    C2 BEANS 24 -> 6 to shelf A1, 18 to ledge TOP1
    C3 BEANS 54 -> 54 to back room
    C4 BEANS 53 -> 53 to ledge TOP1
    C5 COLA 100 -> 4 to shelf A1, 2 to display END1, 94 to back room

    """
  expect_night(StoreFiles { ..example, counts }, input, CommandResult { stdout })
}
