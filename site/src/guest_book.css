.guest-book { width: 46rem }
