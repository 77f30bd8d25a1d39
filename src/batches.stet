// Counts how much of each batch a plan uses.
import ./plans { CellIndex, Plan }

// `oldest` is the batch's oldest cell. Where cells have dates, one batch may have several ages.
pub data BatchUse { name: Text, oldest: CellIndex, cell_count: Int = 0, packed_count: Int = 0 }

// The counts are right for the first `count` cells.
spec fn has_right_counts(batch: BatchUse, plan: Plan, count: Size) -> Bool {
  require count <= plan.cells.size

  used = plans.cells_in_orders(plan.orders)
  batch.oldest < count
    and plan.cells[batch.oldest].batch == batch.name
    and every cell in plan.cells[..count] {
      cell.batch != batch.name or plan.cells[batch.oldest].age_rank <= cell.age_rank
    }
    and batch.cell_count == plan.cells[..count].count(cell => cell.batch == batch.name)
    and batch.packed_count == range_list(0, count)
      .count(index => plan.cells[index].batch == batch.name and used.has(index))
}

// Batches whose oldest cells are the same age go in the order that those cells were listed.
pub fn oldest_first(plan: Plan) -> List<BatchUse> {
  claim every cell in plan.cells { result.any(batch => batch.name == cell.batch) }
  claim result.all_distinct(batch => batch.name)
  claim every batch in result { has_right_counts(batch, plan, plan.cells.size) }
  claim every at in 1..result.size {
    plan.cells[result[at - 1].oldest].age_rank <= plan.cells[result[at].oldest].age_rank
  }

  used = Set.of(plans.used_cells(plan.orders))
  var by_name = Map<Text, BatchUse>()
  for index, cell in plan.cells {
    invariant every done in plan.cells[..index] { by_name.has(done.batch) }
    invariant every name, batch in by_name {
      batch.name == name and has_right_counts(batch, plan, index)
    }

    edit batch = by_name.get_or_insert(cell.batch, BatchUse { name: cell.batch, oldest: index })
    if cell.age_rank < plan.cells[batch.oldest].age_rank { batch.oldest = index }
    batch.cell_count += 1
    if used.has(index) { batch.packed_count += 1 }
  }

  by_name.values().sorted_by(batch => (plan.cells[batch.oldest].age_rank, batch.oldest))
}
