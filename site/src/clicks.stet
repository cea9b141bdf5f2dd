// When a button removes its row, the next row slides under the pointer. The second half of a double
// click mustn't remove that one too.
pub fn is_first_click(event: PointerEvent) -> Bool { event.click_count <= 1 }
