// Saves a quote's three documents.
import file_trees
import system
import ./documents/offer
import ./documents/technical_sheet
import ./documents/utilities_list
import ./quote { Quote }

// The folder appears whole or not at all, so an offer never sits beside another quote's sheets. It
// has to be new, since an earlier pack may already have been sent.
pub fn save(folder: Path, quote: Quote) {
  documents = [
    ("offer.html", offer.page(quote)),
    ("technical-sheet.html", technical_sheet.page(quote)),
    ("utilities.html", utilities_list.page(quote)),
  ]

  options = system.TreeOptions { max_total_bytes: Size.largest(), mode: 0o666 }
  file_trees.save_tree_with(folder, options, tree => {
    for (name, page) in documents { tree.add_file(name, fill: add => add(page.text())) }
  })
}
