import ./examples { first_sheet }
import ./helpers { changed, june }

// A first visit, on 10 June.
fn example() -> Record { Record(june(10), first_sheet()) }

fn entered(record: Record, day: Int) -> Record { changed(record, day, it => it.enter(1, "5")) }

test "a step that changes several days stays on one of them, or else shows the latest" {
  earlier = entered(example(), 1)
  later = entered(entered(earlier, 2), 3)
  (shown, wanted) = each((1, 3), (2, 2), (3, 3), (9, 3))
  expect day_to_show(earlier, later, june(shown)) == june(wanted)
  expect day_to_show(later, later, june(shown)) == june(shown)
}

test "a placeholder that comes or goes is passed over, for the day that she changed" {
  shown = june(each(2, 10, 20))
  hers = entered(example(), 2)
  expect day_to_show(example(), hers, shown) == june(2)
  expect day_to_show(hers, example(), shown) == june(2)

  another = changed(example(), 2, it => examples.fill_in(edit it, :wet_hills))
  expect day_to_show(example(), another, shown) == june(2)
}
