// Tells a made-up truck from a real one, whatever it has been renamed to.

pub view SampleMark() {
  <span class="sample-mark">"Sample"</span>
}
