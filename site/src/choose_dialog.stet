// The last look that a lead takes before choosing a town.
import calls
import locale
import router
import time { Date }
import widgets/dialog
import ../../src/orders
import ../../src/outlook { Choice }
import ../../src/planning { Warning }
import ./parts { LabelWarning }

// This follows the crew's picks while it's open. If who would go unfed changes, the next press is
// stopped once.
pub view ChooseDialog(night: Date, choice: Choice, warnings: List<Warning>, on.close) {
  live decision = calls.deciding_on(choice)

  <dialog.Dialog aria-label="Stop in {choice.town}?" on.close={on.close()}>
    <form
      on.submit={
        await Server.orders.choose(@decision.seen)
        router.push("/orders/{night}")
      }
    >
      <h2>"Stop in {choice.town}?"</h2>
      <p>"This freezes everyone's picks, and gives you the order for {choice.restaurant}."</p>
      if choice.unfed.is_empty() {
        <p class="alert success">"Everyone will be fed."</p>
      } else {
        <p class="alert danger">"Nothing will be ordered for {locale.list(choice.unfed)}."</p>
      }
      for it in warnings key it.serving.person_id {
        dish = it.serving.meal.dish() else continue
        <LabelWarning
          subject="{it.serving.name}'s pick, {dish.name},"
          lost_labels={it.lost_labels}
        />
      }
      <footer>
        <button type="button" class="ghost" on.click={on.close()}>"Not yet"</button>
        <button class="primary">"Freeze picks and get the order"</button>
      </footer>
    </form>
  </dialog.Dialog>
}
