// Corrections: what `cancel` and `count` change, and what they leave alone.
import server/scenarios { CommandResult }
import ../main { example, expect_night }
import ../store_files { StoreFiles }

test "a cancelled case gives back its space and its code" with scenarios {
  input = """
    C1 BEANS 240
    cancel C1
    C1 BEANS 24
    C2 BEANS 24
    cancel C1
    C2 BEANS 24
    C3 BEANS 24
    C4 BAENS 6
    cancel C4

    """
  stdout = """
    C1 BEANS 240 -> 30 to shelf A1, 210 to back room
    C1 BEANS 240 -> cancelled | was 30 to shelf A1, 210 to back room
    C1 BEANS 24 -> 24 to shelf A1
    C2 BEANS 24 -> 6 to shelf A1, 18 to ledge TOP1
    C1 BEANS 24 -> cancelled | was 24 to shelf A1
    C2 BEANS 24 -> 6 to shelf A1, 18 to ledge TOP1 | already scanned
    C3 BEANS 24 -> 24 to shelf A1
    C4 BAENS 6 -> 6 to back room | WARNING: unknown product, check whether it has to be kept cold
    C4 BAENS 6 -> cancelled | was 6 to back room

    """
  expect_night(example, input, CommandResult { stdout })
}

test "a count moves only the cases that no longer fit" with scenarios {
  input = """
    C1 BEANS 24
    C2 BEANS 6
    count A1 BEANS 30
    C1 BEANS 24
    count A1 BEANS 34
    count A1 BEANS 0
    C3 BEANS 36

    """
  stdout = """
    C1 BEANS 24 -> 24 to shelf A1
    C2 BEANS 6 -> 6 to shelf A1
    count A1 BEANS 30 -> was 18
    C1 BEANS 24 -> 12 to shelf A1, 12 to ledge TOP1 | was 24 to shelf A1
    C1 BEANS 24 -> 12 to shelf A1, 12 to ledge TOP1 | was 24 to shelf A1 | already scanned
    count A1 BEANS 34 -> was 30
    C2 BEANS 6 -> 2 to shelf A1, 4 to ledge TOP1 | was 6 to shelf A1
    count A1 BEANS 0 -> was 34
    C3 BEANS 36 -> 34 to shelf A1, 2 to ledge TOP1

    """
  expect_night(example, input, CommandResult { stdout })
}

test "a count can put a place out of use, and another bring it back" with scenarios {
  input = """
    C1 COLA 8
    C2 BEANS 12
    count A1 BEANS 49
    count A1 BEANS 40
    C3 BEANS 8

    """
  stdout = """
    C1 COLA 8 -> 2 to shelf A1, 6 to display END1
    C2 BEANS 12 -> 12 to shelf A1
    count A1 BEANS 49 -> was 18
    C1 COLA 8 -> 8 to display END1 | was 2 to shelf A1, 6 to display END1
    C2 BEANS 12 -> 12 to ledge TOP1 | was 12 to shelf A1
    count A1 BEANS 40 -> was 49
    C3 BEANS 8 -> 8 to shelf A1

    """
  stderr = "shelf-or-back-room: A1 will be given nothing, since its counts and facings need more than its width\n"
  expect_night(example, input, CommandResult { stdout, stderr })
}

test "a count brings back a shelf that began overfull, and moves no case to it" with scenarios {
  counts = "shelf,sku,units,facings,expires\nA1,BEANS,18,4,\nA1,COLA,220,6,\nTOP1,BEANS,0,,\n"
  input = "C1 BEANS 6\ncount A1 COLA 22\nC2 BEANS 6\nC1 BEANS 6\n"
  stdout = """
    C1 BEANS 6 -> 6 to ledge TOP1
    count A1 COLA 22 -> was 220
    C2 BEANS 6 -> 6 to shelf A1
    C1 BEANS 6 -> 6 to ledge TOP1 | already scanned

    """
  stderr = "shelf-or-back-room: A1 will be given nothing, since its counts and facings need more than its width\n"
  expect_night(StoreFiles { ..example, counts }, input, CommandResult { stdout, stderr })
}

test "warnings go by the corrected counts and the standing cases" with scenarios {
  input = """
    C1 MILK 6 2027-01-25
    C2 MILK 6 2027-01-22
    cancel C1
    C3 MILK 6 2027-01-22
    count DAIRY MILK 15 2027-01-30
    C2 MILK 6 2027-01-22
    count DAIRY MILK 10
    C4 MILK 2 2027-01-28
    count DAIRY MILK 0
    C5 MILK 2 2027-01-28

    """
  stdout = """
    C1 MILK 6 2027-01-25 -> 6 to shelf DAIRY
    C2 MILK 6 2027-01-22 -> 6 to shelf DAIRY | WARNING: expires before stock on shelf DAIRY (2027-01-25)
    C1 MILK 6 2027-01-25 -> cancelled | was 6 to shelf DAIRY
    C3 MILK 6 2027-01-22 -> 6 to shelf DAIRY
    count DAIRY MILK 15 2027-01-30 -> was 12
    C3 MILK 6 2027-01-22 -> 3 to shelf DAIRY, 3 to back room chiller | WARNING: expires before stock on shelf DAIRY (2027-01-30) | was 6 to shelf DAIRY
    C2 MILK 6 2027-01-22 -> 6 to shelf DAIRY | WARNING: expires before stock on shelf DAIRY (2027-01-25) | already scanned
    count DAIRY MILK 10 -> was 15
    C4 MILK 2 2027-01-28 -> 2 to shelf DAIRY | WARNING: expires before stock on shelf DAIRY (2027-01-30)
    count DAIRY MILK 0 -> was 10
    C5 MILK 2 2027-01-28 -> 2 to shelf DAIRY

    """
  expect_night(example, input, CommandResult { stdout })
}

test "among equal dates, a warning names counted stock and then the oldest case" with scenarios {
  input = """
    C1 COLA 6 2027-06-01
    C2 COLA 4 2027-06-01
    C3 COLA 1 2027-05-01
    cancel C1
    C4 COLA 1 2027-05-01
    count A1 COLA 22 2027-06-01
    C5 COLA 1 2027-05-01
    C6 BEANS 60
    count TOP1 COLA 16

    """
  stdout = """
    C1 COLA 6 2027-06-01 -> 2 to shelf A1, 4 to display END1
    C2 COLA 4 2027-06-01 -> 4 to display END1
    C3 COLA 1 2027-05-01 -> 1 to display END1 | WARNING: expires before stock on shelf A1 (2027-06-01)
    C1 COLA 6 2027-06-01 -> cancelled | was 2 to shelf A1, 4 to display END1
    C4 COLA 1 2027-05-01 -> 1 to shelf A1 | WARNING: expires before stock on display END1 (2027-06-01)
    count A1 COLA 22 2027-06-01 -> was 22
    C5 COLA 1 2027-05-01 -> 1 to shelf A1 | WARNING: expires before stock on shelf A1 (2027-06-01)
    C6 BEANS 60 -> 30 to shelf A1, 30 to ledge TOP1
    count TOP1 COLA 16 -> was 0
    C6 BEANS 60 -> 30 to shelf A1, 30 to back room | was 30 to shelf A1, 30 to ledge TOP1

    """
  expect_night(example, input, CommandResult { stdout })
}

test "a correction that's refused changes nothing" with scenarios {
  input = """
    C1 BEANS 24
    cancel C77
    cancel
    cancel BEANS 6
    count BEANS 6
    count A1 MILK 3
    count Z9 BEANS 3
    count A1 BEANS -1
    count A1 BEANS 40 2027-02-30
    C2 BEANS 24
    cancel C2
    cancel C2
    C3 BEANS 12

    """
  stdout = """
    C1 BEANS 24 -> 24 to shelf A1
    C2 BEANS 24 -> 6 to shelf A1, 18 to ledge TOP1
    C2 BEANS 24 -> cancelled | was 6 to shelf A1, 18 to ledge TOP1
    C3 BEANS 12 -> 6 to shelf A1, 6 to ledge TOP1

    """
  stderr = """
    shelf-or-back-room: line 2: there's no standing case C77
    shelf-or-back-room: line 3: expected cancel CASE
    shelf-or-back-room: line 4: expected cancel CASE
    shelf-or-back-room: line 5: expected count SHELF SKU UNITS, and then an expiry date if there is one
    shelf-or-back-room: line 6: counts.csv has no row for MILK on A1
    shelf-or-back-room: line 7: counts.csv has no row for BEANS on Z9
    shelf-or-back-room: line 8: the count must be a whole number from 0 to 1,000,000,000
    shelf-or-back-room: line 9: the expiry date must be a real date, written as 2027-03-01
    shelf-or-back-room: line 12: there's no standing case C2

    """
  expect_night(example, input, CommandResult { exit_code: 1, stdout, stderr })
}
