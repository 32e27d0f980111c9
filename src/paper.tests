import ./svg { Drawing }

// The space inside the margins, in whole pixels. It's written out, so that the tests don't share a
// slip with the code.
pub fn pixels_across(sheet: Paper) -> Int {
  match sheet {
    :a4 => 1385
    :letter => 1297
  }
}

fn pixels_down(sheet: Paper) -> Int {
  match sheet {
    :a4 => 950
    :letter => 979
  }
}

pub fn has_room_for(sheet: Paper, drawing: Drawing) -> Bool {
  drawing.width <= pixels_across(sheet) and drawing.height <= pixels_down(sheet)
}
