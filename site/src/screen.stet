// The drawings are laid out differently on a phone.

pub var is_narrow = false

task follow_window_width {
  loop {
    @is_narrow = Window.size().0 < 620
    await Window.wait_for(["resize"])
  }
}
