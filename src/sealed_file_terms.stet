// The terms for claims about what a sealed file holds. `whole` stands for all of the file's bytes.
part of sealed_file

// Whether every read of the file has agreed with `whole`.
pub spec fn SealedFile.holds(self, whole: [u8]) -> Bool { io.holds(@file.name, whole) }

// Whether the movement is in any block. This ignores the keys and dates in the index.
pub spec fn SealedFile.stores(self, whole: [u8], movement: Movement) -> Bool {
  any block in @blocks { block.stores(whole, movement) }
}

// Whether the movement is in the block at `first`, or in a later one.
pub spec fn SealedFile.stores_from(self, first: Int, whole: [u8], movement: Movement) -> Bool {
  any at in max(first, 0)..@blocks.size { @blocks[at].stores(whole, movement) }
}

// Whether the file is in order of key, its index has each block's keys and dates, and its blocks
// read the same as rows and as movements.
pub spec fn SealedFile.is_well_formed(self, whole: [u8]) -> Bool {
  are_well_formed(@order, @blocks, whole)
}

spec fn are_well_formed(order: Order, blocks: [Block], whole: [u8]) -> Bool {
  every j in 0..blocks.size {
    blocks[j].is_well_formed(order, whole)
      and blocks[j].first_key <= blocks[j].last_key
      and every i in 0..j { blocks[i].last_key <= blocks[j].first_key }
  }
}

spec fn Block.rows(self, whole: [u8]) -> [Row] {
  bytes.try_decode<List<Row>>(@extent.part_of(whole)) else []
}

spec fn Block.movements(self, whole: [u8]) -> [Movement] {
  bytes.try_decode<List<Movement>>(@extent.part_of(whole)) else []
}

spec fn Block.stores(self, whole: [u8], movement: Movement) -> Bool {
  has_row_for(@rows(whole), movement)
}

spec fn Block.is_well_formed(self, order: Order, whole: [u8]) -> Bool {
  spell_out(@rows(whole), @movements(whole))
    and are_in_order(order, @rows(whole))
    and every row in @rows(whole) {
      @first_key <= row.key(order) <= @last_key
        and @span.first <= row.departed
        and row.arrived <= @span.last
    }
}

spec fn are_in_order(order: Order, rows: [Row]) -> Bool {
  every j in 0..rows.size {
    every i in 0..j { rows[i].key(order) <= rows[j].key(order) }
  }
}

spec fn has_row_for(rows: [Row], movement: Movement) -> Bool {
  any row in rows { row.spells(movement) }
}
