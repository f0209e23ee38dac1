// What it costs to recheck, change and save a catalog. These come from running totals, so that
// planning a change needn't visit every folder.
import ./catalog { Catalog }
import ./changes { Change, is_possible }
import ./energy {
  Costs, folder_energy, growth_energy, recheck_energy, save_energy, shelf_energy, tree_energy,
}
import ./marks { Marks, has_no_overlap, is_folder_covered }
import ./places { Folder }

pub type PricedCatalog {
  pub readonly costs: Costs,
  pub readonly catalog: Catalog,
  pub readonly save_cost: Int,
  tree_costs: TreeCosts,
}
  // The running totals are never out of date.
  claim @save_cost == save_energy(@costs, @catalog)
  claim every top: Folder { @tree_costs.at(top) == tree_energy(@costs, @catalog, top) }

// This is the only step that visits every folder.
pub fn PricedCatalog.new(costs: Costs, take catalog: Catalog) -> PricedCatalog {
  claim result.costs == costs and identical(result.catalog, old catalog)

  var save_cost: Int = costs.save_catalog
  for _, shelf in catalog.shelves { save_cost += (1 + shelf.size) * costs.save_entry }
  tree_costs = TreeCosts(costs, catalog)
  PricedCatalog { costs, catalog, save_cost, tree_costs }
}

// Makes the change to the catalog, and brings the totals up to date.
pub fn PricedCatalog.apply(edit self, change: Change) {
  proved require is_possible(change, @catalog)

  made = change.new_folders(@catalog)
  for done, folder in made {
    invariant @save_cost == old @save_cost + done * @costs.save_entry
    invariant every top: Folder {
      @tree_costs.at(top)
        == (old @tree_costs).at(top) + energy.new_folders_energy(@costs, made[..done], top)
    }

    @tree_costs.add(folder, @costs.scan_folder)
    @save_cost += @costs.save_entry
  }

  if change is :add(book, to) | :move(book, _, to) {
    @tree_costs.add(to.folder, @costs.of_book(book))
    @save_cost += @costs.save_entry
  }

  if change is :move(_, from, _) | :remove(from) and @catalog.book_at(from) is some(book) {
    @tree_costs.add(from.folder, -@costs.of_book(book))
    @save_cost -= @costs.save_entry
  }

  change.apply(edit @catalog)
}

// What it costs to recheck `top` and all below it.
pub fn PricedCatalog.tree_cost(self, top: Folder) -> Int {
  claim result == tree_energy(@costs, @catalog, top)

  @tree_costs.at(top)
}

// What a restart would spend on the marked folders and books. This visits only the marks.
pub fn PricedCatalog.recheck_cost(self, marks: Marks) -> Int {
  proved require has_no_overlap(marks)
  claim result == recheck_energy(@costs, marks, @catalog)

  spec entries = @catalog.shelves.entry_list()
  var total = 0
  for tree in marks.trees {
    invariant total == entries.sum(entry => {
      is_done = any done in marks.trees { not _rest.has(done) and entry.key.starts_with(done) }
      if is_done { shelf_energy(@costs, entry.value) } else { 0 }
    })

    prove every entry in entries, other in marks.trees {
      other == tree or not (entry.key.starts_with(tree) and entry.key.starts_with(other))
    }

    total += @tree_cost(tree)
  }

  for folder in marks.shelves {
    invariant total == entries.sum(entry => {
      if is_folder_covered(marks, entry.key) and not _rest.has(entry.key) {
        shelf_energy(@costs, entry.value)
      } else {
        0
      }
    })

    if @catalog.shelves.get(folder) is some(shelf) { total += @costs.of_shelf(shelf) }
  }

  for folder, names in marks.books {
    invariant total == entries.sum(entry => {
      if _rest.has(entry.key) { 0 } else { folder_energy(@costs, marks, entry.key, entry.value) }
    })

    if @catalog.shelves.get(folder) is some(shelf) { total += @costs.of_named(names, shelf) }
  }

  total
}

// The most that a change can add to a recheck. A move gets no credit for the place that it leaves,
// since a power cut in the middle may leave the book in both.
pub fn PricedCatalog.growth_cost(self, change: Change) -> Int {
  claim result == growth_energy(@costs, @catalog, change)

  match change {
    :add(book, to) | :move(book, _, to) =>
      @costs.of_book(book) + @catalog.missing_folders(to.folder).size * @costs.scan_folder
    :remove(_) => 0
  }
}

// What it costs to recheck each folder, with all that's below it.
type TreeCosts { by_top: Map<Folder, Int> }

fn TreeCosts.new(costs: Costs, catalog: Catalog) -> TreeCosts {
  claim every top: Folder { result.at(top) == tree_energy(costs, catalog, top) }

  var trees = TreeCosts { by_top: Map() }
  for folder, shelf in catalog.shelves {
    invariant every top: Folder {
      trees.at(top) == catalog.shelves.entry_list().sum(entry => {
        if entry.key.starts_with(top) and not _rest.has(entry.key) {
          shelf_energy(costs, entry.value)
        } else {
          0
        }
      })
    }

    trees.add(folder, costs.of_shelf(shelf))
  }

  trees
}

fn TreeCosts.at(self, top: Folder) -> Int { @by_top.get(top) else 0 }

// Adds to each tree that has this folder in it.
fn TreeCosts.add(edit self, folder: Folder, amount: Int) {
  claim every top: Folder {
    @at(top) == (old self).at(top) + if folder.starts_with(top) { amount } else { 0 }
  }

  for depth in 0..folder.size + 1 {
    invariant every top: Folder {
      @at(top)
        == (old self).at(top)
          + if top.size < depth and folder.starts_with(top) { amount } else { 0 }
    }

    @by_top.get_or_insert(folder[..depth], 0) += amount
  }
}
