// Takes in how each order ended.
part of rack

pub fn Rack.finish(edit self, order: Order, has_worked: Bool, now: MonotonicTime) -> List<Note> {
  claim every note in result { note.news is :step(_) }
  claim every index, before in old @units { @units[index].testing_at == before.testing_at }

  // A reset is noted as done only if it worked. If it didn't, each unit that it was for is told so.
  claim has_worked or every note in result { note.news is not :step(:reset(_)) }
  claim every unit in old @units {
    if not has_worked
        and (unit.pending == order or unit.overtaken == order)
        and not unit.is_done
        and order.reset() is some(reset) {
      result.has(unit.note(:step(:reset_failed(reset))))
    }
  }

  // A unit has saved only once the driver says that a save for its own serial number worked.
  claim every index, before in old @units {
    @units[index].hold == before.hold
      or (@units[index].hold is :saved
        and has_worked
        and order is :request(request)
        and request.verb is :save
        and request.serial == before.serial)
  }

  var notes = List<Note>()
  for edit unit in @units {
    if unit.pending != order and unit.overtaken != order { continue }
    if unit.finish(order, has_worked, now, @timing) is some(news) { notes.push(unit.note(news)) }
  }

  notes
}
