// Says when what the page shows isn't what's saved. This goes in the bottom bar, so it's on every
// screen, and no strip moves under the thumb when it appears.
import ./dock
import ./saved_trucks

pub view Warnings() {
  if saved_trucks.is_unavailable {
    <p role="alert">
      "The saved trucks couldn't be read, so some may be missing."
      if not dock.has_failed_to_save { " Try reloading." }
    </p>
  } else if saved_trucks.unreadable_count > 0 {
    <p role="alert">
      "{saved_trucks.unreadable_count.with_noun("saved truck", "saved trucks")} couldn't be read."
    </p>
  }
  if dock.has_failed_to_save {
    <p role="alert">
      "Your latest changes aren't saved yet. Keep this page open, and free some space."
    </p>
  }
}
