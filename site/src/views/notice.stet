// A notice at the top of the page, which can be dismissed. `lines` are listed below its words.
pub view Notice(id: HtmlName, tone: Literal, lines: [Text] = [], on.dismiss, children: view()) {
  <div class="alert {tone}" id={id} role="alert">
    <div>
      <p>children()</p>
      if not lines.is_empty() {
        <ul>
          for position, line in lines key position { <li>{line}</li> }
        </ul>
      }
    </div>
    <button class="small" on.click={on.dismiss()}>"Dismiss"</button>
  </div>
}
