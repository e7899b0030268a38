// The dialog in which an officer says why a count or a planting is going back to its partner.
import ../../share/words { Reason }
import ./forms { FormButtons, FormDialog }

pub view ReasonDialog(title: Str, on.send: Reason, on.close) {
  fn send(reason: Reason) {
    await on.send(reason)
    on.close()
  }

  <FormDialog title={title} on.close={on.close()}>
    <form on.submit={await send(form)}>
      <label>
        "What should the partner do?" <textarea name="reason" required autofocus></textarea>
      </label>
      <FormButtons submit="Return it" on.cancel={on.close()}/>
    </form>
  </FormDialog>
}
