import icons { Icon }

// A line of advice, and the Hint button.
pub view Advice(is_advising: Bool, children: view(), ...button) {
  <div class="coach" class.advising={is_advising}>
    <p role="status">children()</p>
    <button class="small" ...><Icon name={icons.lightbulb}/>"Hint"</button>
  </div>
}
