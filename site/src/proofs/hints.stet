part of hints
