// How a field's text keeps in step with the value that's in use. The settings, the landings and the
// list of floors all go by this.

// `meaning` gives the value that's meant by the text that's typed. It's passed the value from
// before this edit, to go back to if the text is refused. `on.replace` has the view show another.
pub helper typing<T: Copy + Equal + Owned>(in_use: T, meaning: fn(T) -> T, on.replace: T) {
  pub var earlier = in_use
  pub live meant = meaning(@earlier)

  pub fn finish_edit() { @earlier = in_use }

  // The value also changes by other means, such as Undo or another tab. Text that accounts for it
  // is left alone, or "2.0" couldn't be typed on the way to "2.05".
  task follow {
    restart on in_use

    if @meant != in_use {
      @earlier = in_use
      on.replace(in_use)
    }
  }
}
