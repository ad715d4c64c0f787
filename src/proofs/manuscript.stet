part of manuscript

proof fn threads_stay(earlier: [Text], later: [Text]) {
  claim every mark: Mark {
    every index: Size {
      if has_thread(earlier, mark, index) or is_thread(later, mark, index) {
        has_thread(earlier + later, mark, index)
      }
    }
  }

  prove (earlier + later)[earlier.size..earlier.size + later.size] == later
  prove every end in 0..earlier.size + 1 {
    every start in 0..end { (earlier + later)[start..end] == earlier[start..end] }
  }
}
