// A caller that only builds a catalog of one edition and no notices.
import editions { Catalog, Edition }

fn main() { _ = Catalog([Edition { name: "1.0" }], [], :any_parent) }
