// The words that Machine's claims about homes are written in.
part of hotplug

spec fn Machine.home_of(self, item: Item) -> Int? {
  match item {
    :task(id) => @tasks.home(id)
    :timer(_) => none
    :interrupt(id) => @interrupts.home(id)
  }
}
