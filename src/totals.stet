// Running totals of a catalog's costs, so that planning a change needn't visit every folder.
import ./catalog { Catalog }
import ./changes { Change, is_possible, save_gain, tree_gain }
import ./energy { Costs, folder_energy, recheck_energy, save_energy, shelf_energy, tree_energy }
import ./marks { Marks, has_no_overlap, is_folder_covered }
import ./places { Folder }

pub data Totals {
  trees: Map<Folder, Int>,  // rechecking each folder, and all that's below it
  save: Int,                // saving the catalog
}

pub spec fn are_totals_of(totals: Totals, costs: Costs, catalog: Catalog) -> Bool {
  totals.save == save_energy(costs, catalog)
    and every top: Folder { totals.of_tree(top) == tree_energy(costs, catalog, top) }
}

pub fn Totals.new(costs: Costs, catalog: Catalog) -> Totals {
  claim are_totals_of(result, costs, catalog)

  var totals = Totals { trees: Map(), save: costs.of_save(catalog) }
  for folder, shelf in catalog.shelves {
    invariant every top: Folder {
      totals.of_tree(top) == catalog.shelves.entry_list().sum(entry => {
        if entry.key.starts_with(top) and not _rest.has(entry.key) {
          shelf_energy(costs, entry.value)
        } else {
          0
        }
      })
    }

    totals.add_to_trees(folder, costs.of_shelf(shelf))
  }

  totals
}

pub fn Totals.of_tree(self, top: Folder) -> Int { @trees.get(top) else 0 }

// Adds to each tree that has this folder in it.
fn Totals.add_to_trees(edit self, folder: Folder, amount: Int) {
  claim every top: Folder {
    @of_tree(top) == (old self).of_tree(top) + if folder.starts_with(top) { amount } else { 0 }
  }

  for depth in 0..folder.size + 1 {
    invariant every top: Folder {
      @of_tree(top)
        == (old self).of_tree(top)
          + if top.size < depth and folder.starts_with(top) { amount } else { 0 }
    }

    @trees.get_or_insert(folder[..depth], 0) += amount
  }
}

// Counts a change that's about to be applied to `catalog`.
pub fn Totals.count(edit self, costs: Costs, catalog: Catalog, change: Change) {
  proved require is_possible(change, catalog)
  claim @save == old @save + save_gain(costs, catalog, change)
  claim every top: Folder {
    @of_tree(top) == (old self).of_tree(top) + tree_gain(costs, catalog, change, top)
  }

  made = change.new_folders(catalog)
  for done, folder in made {
    invariant @save == old @save + done * costs.save_entry
    invariant every top: Folder {
      @of_tree(top) == (old self).of_tree(top) + energy.new_folders_energy(costs, made[..done], top)
    }

    @add_to_trees(folder, costs.scan_folder)
    @save += costs.save_entry
  }

  if change is :add(book, to) | :move(book, _, to) {
    @add_to_trees(to.folder, costs.of_book(book))
    @save += costs.save_entry
  }

  if change is :move(_, from, _) | :remove(from) and catalog.book_at(from) is some(book) {
    @add_to_trees(from.folder, -costs.of_book(book))
    @save -= costs.save_entry
  }
}

// What a restart would spend on the marked folders and books. This visits only the marks.
pub fn Totals.of_recheck(self, costs: Costs, marks: Marks, catalog: Catalog) -> Int {
  proved require are_totals_of(self, costs, catalog)
  proved require has_no_overlap(marks)
  claim result == recheck_energy(costs, marks, catalog)

  spec entries = catalog.shelves.entry_list()
  var total = 0
  for tree in marks.trees {
    invariant total == entries.sum(entry => {
      is_done = any done in marks.trees { not _rest.has(done) and entry.key.starts_with(done) }
      if is_done { shelf_energy(costs, entry.value) } else { 0 }
    })

    prove @of_tree(tree) == tree_energy(costs, catalog, tree)
    prove every entry in entries, other in marks.trees {
      other == tree or not (entry.key.starts_with(tree) and entry.key.starts_with(other))
    }

    total += @of_tree(tree)
  }

  for folder in marks.shelves {
    invariant total == entries.sum(entry => {
      if is_folder_covered(marks, entry.key) and not _rest.has(entry.key) {
        shelf_energy(costs, entry.value)
      } else {
        0
      }
    })

    if catalog.shelves.get(folder) is some(shelf) { total += costs.of_shelf(shelf) }
  }

  for folder, names in marks.books {
    invariant total == entries.sum(entry => {
      if _rest.has(entry.key) { 0 } else { folder_energy(costs, marks, entry.key, entry.value) }
    })

    if catalog.shelves.get(folder) is some(shelf) { total += costs.of_named(names, shelf) }
  }

  total
}
