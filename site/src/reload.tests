// When the browser asks before a game is thrown away.
import test_tabs { BrowserTab, wait }
import ./helpers/page { asks_before_reload, click_at, open_page }
import ./helpers/refusals { provoke }

with test_tabs

table Past        | is_guarded: Bool {
  ten_seconds     | false
  nearly_a_minute | false
  over_a_minute   | true
  long_pause      | false
  refused_order   | false
  canceled_order  | true
  finished_order  | true
}

fn live_through(tab: BrowserTab, past: Past) {
  match past {
    :ten_seconds => wait(10s)
    :nearly_a_minute | :over_a_minute => {
      tab.click("Fast forward")
      wait(if past == :over_a_minute { 61s / 5 } else { 58s / 5 })
    }
    :long_pause => {
      tab.click("Pause")
      tab.set_frame_rate(1)
      wait(70s)
    }
    :refused_order => provoke(tab, :nothing_worn)
    :canceled_order | :finished_order => {
      click_at(tab, 225.0, 15.0)
      wait(100ms)
      if past == :canceled_order { tab.click("Cancel 1 order") }
      wait(4s)
      expect tab.is_visible("No orders")
    }
  }
}

test "a reload is asked about just after an order or a minute of the world, GPU or no GPU" {
  set_time_limit(2880s)
  tab = open_page()
  for past in Past.all {
    for is_gpu_missing in [false, true] {
      wait(200ms)
      live_through(tab, past)
      if is_gpu_missing {
        tab.lose_gpu(missing_for: 3s)
        wait(2500ms)
      }

      expect (past, is_gpu_missing, asks_before_reload(tab))
        == (past, is_gpu_missing, past.is_guarded)
      tab.set_frame_rate(10)
      if is_gpu_missing { wait(2s) }
    }
  }
}
