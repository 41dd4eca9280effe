// What the page has to say about saving and links. It lies over the title, and moves nothing.
import browser
import widgets/toasts
import ./keeping

pub view Notices() {
  <toasts.ToastList/>
  if keeping.refusal is some(refusal) {
    <div class="slip">
      <p role="alert">{refusal.words}</p>
      <input
        id="link"
        readonly
        aria-label="Link to this book"
        value={keeping.link}
        on.click={document.element("input#link").select()}
      />
      <button on.click={keeping.dismiss()}>"Close"</button>
    </div>
  }
}
