// The line above a table that says what it holds, with any buttons that go with it.
pub view Summary(text: Str, children: view()) {
  <div class="summary">
    <p>{text}</p>
    children()
  </div>
}
