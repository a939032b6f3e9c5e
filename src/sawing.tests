import ./cuts { sawn }
import ./samples { grown, sawing_of }

test "a piece with a long enough stretch of wood is a board, wherever that stretch is" {
  diameter = each(100, 200)
  limb = "branch at {each(3000, 3250)} facing 0 diameter {diameter} rise 0"
  grain = grown("length 6000\ntaper 0\nrings 50 50 50\n{limb}")

  // The first piece's top face only has wood in the limb's swelling.
  sawing = sawing_of("cut top at 165\nsaw top 25 x 2", grain)
  expect (sawing.boards.size, sawing.slabs) == if diameter == 200 { (2, 0) } else { (1, 1) }
}

test "a piece that gives no edged board is one slab, and one that gives several is none" {
  sawing = sawn("edge 80\ncut top at 99\nsaw top 20\ncut top at 10\nsaw top 20")
  expect (sawing.boards.size, sawing.slabs) == (2, 1)
}
