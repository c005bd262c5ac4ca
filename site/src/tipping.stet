// Picks out the readings at a silent gauge that the monitor has to watch for.
import ./category { Category, Scale }
import ./outlook { Band, Line }
import ./rain { Rain }

pub data Turn { reading: Rain, category: Category }

// In `nearest`, every reading between the fall and the rise leaves the day's category as it is.
pub type Tipping = decides_alone | any_reading | nearest(fall: Turn?, rise: Turn?)

spec fn given(line: Line, scale: Scale, depth: Rain) -> Category { scale.judge(line.at(depth)) }

// `reported` is the day's category, if any gauge has reported, and `line` has the average that each
// reading would give.
pub spec fn is_true(tipping: Tipping, reported: Category?, line: Line, scale: Scale) -> Bool {
  current = reported else return tipping is :decides_alone
  match tipping {
    :decides_alone => false
    :any_reading => every depth: Rain { given(line, scale, depth) != current }
    :nearest(fall, rise) => (any depth: Rain { given(line, scale, depth) == current })
      and is_last_to_lower(fall, current, line, scale)
      and is_first_to_raise(rise, current, line, scale)
  }
}

spec fn is_last_to_lower(fall: Turn?, current: Category, line: Line, scale: Scale) -> Bool {
  (if fall is some(turn) { given(line, scale, turn.reading) == turn.category })
    and every depth: Rain {
      (Int(given(line, scale, depth)) < Int(current))
        == (fall is some(turn) and depth <= turn.reading)
    }
}

spec fn is_first_to_raise(rise: Turn?, current: Category, line: Line, scale: Scale) -> Bool {
  (if rise is some(turn) { given(line, scale, turn.reading) == turn.category })
    and every depth: Rain {
      (Int(given(line, scale, depth)) > Int(current))
        == (rise is some(turn) and depth >= turn.reading)
    }
}

pub fn find(bands: [Band], reported: Category?) -> Tipping {
  current = reported else return :decides_alone
  at = bands.find_where(band => band.category == current) else return :any_reading
  :nearest(
    fall: bands.get(at - 1).map(drier => Turn { reading: drier.to, category: drier.category }),
    rise: bands.get(at + 1).map(wetter => Turn { reading: wetter.from, category: wetter.category }),
  )
}

pub proof fn finds_nearest(bands: [Band], reported: Category?, line: Line, scale: Scale) {
  require outlook.are_in_order(bands)
  require every depth: Rain { bands.count(band => band.has(depth)) == 1 }
  require every band in bands {
    every depth: Rain {
      if band.has(depth) { band.category == given(line, scale, depth) }
    }
  }

  claim is_true(find(bands, reported), reported, line, scale)

  // Every reading is in some band, and the bands' order then compares it with the day's.
  prove every depth: Rain {
    any i in 0..bands.size {
      bands[i].has(depth) and bands[i].category == given(line, scale, depth)
    }
  }

  prove every band in bands {
    given(line, scale, band.from) == band.category and given(line, scale, band.to) == band.category
  }
}
