// Sends a plan to a friend as a link, and opens one that has been sent.
import browser
import router
import widgets/toasts
import ../rules/plan_code
import ./workshop

pub action copy_link() {
  skip if running

  code = plan_code.write(workshop.chosen, workshop.shown)
  link = "{window.location.origin}/?plan={code}"
  if await Clipboard.write(link) {
    toasts.show("Copied a link to this railway.", kind: :success)
  } else {
    toasts.show("Copy this link:\n{link}", duration: 0s)
  }
}

pub fn open_link() {
  code = router.query("plan") else return

  // Otherwise a reload would bring the link's plan back, over whatever has been done since.
  router.replace("/")
  (on, plan) = plan_code.read(code) else {
    toasts.show("That link doesn't hold a railway that can be built.", kind: :warning)
    return
  }

  workshop.open(on)
  if plan == workshop.shown { return }
  workshop.show_shared(plan)
  toasts.show(
    "Opened a shared railway. Undo brings back your own, and a change saves this one over it."
  )
}
