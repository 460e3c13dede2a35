// The changes that can be made to a list of stories, or of greetings.
import ./paper { Greeting, Story }

pub trait Listed {
  list_id(self) -> Int
  with_id(self, id: Int) -> Self
}

Story is Listed {
  fn list_id(self) -> Int { @id }

  fn with_id(self, id: Int) -> Story {
    claim result.id == id and Story { ..result, id: @id } == self

    Story { ..self, id }
  }
}

Greeting is Listed {
  fn list_id(self) -> Int { @id }

  fn with_id(self, id: Int) -> Greeting {
    claim result.id == id and Greeting { ..result, id: @id } == self

    Greeting { ..self, id }
  }
}

pub fn position_of<T: Listed>(items: [T], id: Int) -> Size? {
  items.find_where(item => item.list_id() == id)
}

// Adds an item as the last, with an id that no other has.
pub fn add<T: Listed + Equal + Owned>(edit items: List<T>, item: T) {
  claim items.last() is some(added)
    and items == old items + [item.with_id(added.list_id())]
    and every other in old items { other.list_id() != added.list_id() }

  id = (items.map(other => other.list_id()).max() else 0) + 1
  items.push(item.with_id(id))
}

// Does nothing if the item has gone, as it may have in another tab.
pub fn revise<T: Listed>(edit items: List<T>, id: Int, change: fn(edit T)) {
  if position_of(items, id) is some(at) { change(edit items[at]) }
}

pub fn move_to<T: Listed + Equal>(edit items: List<T>, id: Int, to: Size) {
  claim is_permutation(items, old items)

  from = position_of(items, id) else return
  item = items.remove(from)
  items.insert(min(to, items.size), item)
}

pub fn remove<T: Listed>(edit items: List<T>, id: Int) {
  items.retain(item => item.list_id() != id)
}
