import page

// Tells this tab from the browser's others, and lasts through a reload.
pub var id = kept_id()

fn kept_id() -> Text {
  kept = Storage.get(:tab, "tab id") else page.uuid()
  _ = Storage.set(:tab, "tab id", kept)
  kept
}
