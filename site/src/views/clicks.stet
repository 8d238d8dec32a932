// A press puts new buttons under the pointer, which the rest of a double click mustn't press too.
pub fn is_first_click(event: PointerEvent) -> Bool { event.click_count <= 1 }
