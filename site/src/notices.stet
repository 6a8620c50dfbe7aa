// The short messages that tell the player why something wasn't done.
import browser
import widgets/toasts
import ./crew { Refusal }

pub type Notice = refused(Refusal) | empty_barge | not_put_back

fn Notice.words(self) -> Str {
  match self {
    :refused(:no_zinc) => "The zinc has run out. Another block is on its way."
    :refused(:too_many_orders) => "The crew has all the orders that it can remember."
    :refused(:unprepared) =>
      "The crew had too many orders to scrape and wash there. Do both again, then paint."
    :refused(:nothing_worn) => "No steel there is worn enough to plate."
    :empty_barge => "The barge is empty, so some steel was left thin. Scraping fills it."
    :not_put_back => "Some steel couldn't be put back."
  }
}

// One notice of each kind is enough. Only the page knows whether it's showing, since it may have
// been closed, pushed out by others, or kept up by the pointer.
pub fn Notice.show(self) {
  showing = document.query_selector_all(".toast").filter_map(toast => toast.text_content)
  if not showing.any(text => text.contains(@words())) { toasts.show(@words()) }
}
