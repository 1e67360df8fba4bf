// Asks an inspector why they're rejecting a job, withdrawing a qualification or striking out paper.
import widgets/dialog
import ../../share/welds { Reason }

pub view ReasonDialog(
  title: Str,
  detail: Str,
  accept: Str,
  children: view() = view() {},
  on.accept: Reason,
  on.close,
) {
  fn send(reason: Reason) { await on.accept(reason) }

  <dialog.AlertDialog aria-label={title} on.close={on.close()}>
    <form on.submit={await send(form)}>
      <h2>{title}</h2>
      <p class="muted">{detail}</p>
      children()
      <div><label>"Reason" <textarea name="reason" required autofocus></textarea></label></div>
      <footer>
        <button class="danger">{accept}</button>
        <button type="button" on.click={on.close()}>"Cancel"</button>
      </footer>
    </form>
  </dialog.AlertDialog>
}
