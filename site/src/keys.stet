// Turns the keyboard into wishes.
import ./day { Wish }

pub type Keys {}

pub fn Keys.new() -> Keys { Keys {} }

// It's none for a key that's left to the browser.
pub fn Keys.press(self, _event: KeyEvent) -> List<Wish>? { none }

pub fn Keys.release(self, _event: KeyEvent) -> List<Wish> { [] }
