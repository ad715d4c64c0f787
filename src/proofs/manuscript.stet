part of manuscript

proof fn threads_stay(earlier: [Text], later: [Text]) {
  claim every mark: Mark {
    every index: Size {
      if has_thread(earlier, mark, index) or is_thread(later, mark, index) {
        has_thread(earlier + later, mark, index)
      }
    }
  }
}
