// The price list, which everyone reads and managers keep.
import calls { Edit, Seen }
import fields { Fields }
import unicode
import server/backend { Staff, Tx, User }
import ../share/listing { Listing }
import ./state { State }

pub data Product { key id: Text, listing: Listing, is_retired: Bool }

pub Product is Fields

export query list(_: User, db: State) -> List<Product> {
  db.products.all().map(row => shown(row.key(), row.value()))
}

export mutation add(_: Staff, edit db: State, edit tx: Tx, listing: Listing) -> Text {
  id = tx.new_id()
  check_name_is_free(db, id, listing.name)
  db.products.insert(id, state.Product { listing })
  id
}

export mutation update(_: Staff, edit db: State, id: Text, change: Edit<Listing>) -> Listing {
  var product = find(db, id)
  product.listing = change.over(product.listing)
  check_name_is_free(db, id, product.listing.name)
  db.products.put(id, product)
  product.listing
}

export mutation set_retired(_: Staff, edit db: State, seen: Seen<Product>, is_retired: Bool) {
  id = seen.value.id
  product = find(db, id)
  seen.check_unchanged(shown(id, product))
  db.products.put(id, state.Product { ..product, is_retired })
}

fn find(db: State, id: Str) -> state.Product {
  db.products.get(id) else fail calls.not_found("That product isn't on the price list.")
}

fn check_name_is_free(db: State, id: Str, name: Str) {
  wanted = unicode.name_key(name)
  for row in db.products.all() {
    if row.key() != id and unicode.name_key(row.value().listing.name) == wanted {
      fail calls.invalid("The price list already has a product with that name.", field: "name")
    }
  }
}

fn shown(id: Str, saved: state.Product) -> Product {
  Product { id, listing: saved.listing, is_retired: saved.is_retired }
}
