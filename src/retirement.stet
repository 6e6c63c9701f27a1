// Removes a forecast time from both folders, in steps that a repeat can finish.
import io
import ./desk { Desk }
import ./hours { Hour }
import ./layout { retired_prefix }
import ./public { Public }
import ./shelf { Shelf, Turn }

pub fn retire(desk: Desk, forecast_time: Hour, wait: Duration) {
  // `seal` goes by the shared folder, so that has to go first.
  claim before remove_from_public { set_aside_on_shelf returned _ }

  set_aside_on_shelf(desk.shelf, desk.take_turn_to_retire(forecast_time, wait))
  remove_from_public(desk.public, forecast_time)
  remove_retired(desk.shelf.root, forecast_time)
}

fn set_aside_on_shelf(shelf: Shelf, turn: Turn?) {
  if turn is some(held) { set_aside(shelf.root, held.forecast_time) }
  shelf.root.sync()  // Even if it was gone, whoever renamed it may have been killed before this.
}

fn remove_from_public(public: Public, forecast_time: Hour) {
  if public.root.exists("{forecast_time}") { set_aside(public.root, forecast_time) }
  public.root.sync()  // Or a power cut could bring back part of it.
  remove_retired(public.root, forecast_time)
}

// Takes a forecast time out of use by one rename, so that nobody finds half of it.
fn set_aside(root: io.Folder, forecast_time: Hour) {
  claim before io.Folder.rename(_, from, to) {
    from == "{forecast_time}" and to == ".retired-{forecast_time}"
  }

  remove_retired(root, forecast_time)  // An earlier try may have left some.
  root.rename("{forecast_time}", "{retired_prefix}{forecast_time}", durable: false)
}

fn remove_retired(root: io.Folder, forecast_time: Hour) {
  claim before io.Folder.remove_tree(_, removed) { removed == ".retired-{forecast_time}" }

  root.remove_tree("{retired_prefix}{forecast_time}")
}
