// Packing and unpacking undo each other, and keep the order of the parts.

part of proved

pub proof fn unpacking_undoes_packing(layout: Layout, parts: Parts) {
  require layout.fits(parts)
  claim layout.unpack(layout.pack<Order>(parts)) == parts
}

pub proof fn packing_undoes_unpacking(layout: Layout, id: Id<Order>) {
  claim if layout.unpack(id) is some(parts) { layout.pack<Order>(parts) == id }
}

// Identifiers sort by their time, then their worker, and then their counter.
pub proof fn packing_keeps_order(layout: Layout, a: Parts, b: Parts) {
  require layout.fits(a), layout.fits(b)
  claim (layout.pack<Order>(a) < layout.pack<Order>(b))
    == ((a.tick, a.worker, a.counter) < (b.tick, b.worker, b.counter))
}
