// The price list, which everyone reads and managers keep.
import fields { Fields }
import server/backend { User }
import ../share/listing { Listing }
import ./state { State }

pub data Product { key id: Text, listing: Listing, is_retired: Bool }

pub Product is Fields

export query list(_: User, db: State) -> List<Product> {
  db.products.all().map(row => shown(row.key(), row.value()))
}

fn shown(id: Str, saved: state.Product) -> Product {
  Product { id, listing: saved.listing, is_retired: saved.is_retired }
}
