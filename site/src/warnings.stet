// Says when what the page shows isn't what's saved. This goes in the bottom bar, so it's on every
// screen, and no strip moves under the thumb when it appears.
import ./dock

pub view Warnings() {
  if dock.has_failed_to_save {
    <p role="alert">"Your latest changes aren't saved yet. Keep this page open, and free some space."</p>
  }
}
