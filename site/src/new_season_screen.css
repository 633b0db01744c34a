.season-form { max-width: 46rem }
.several { display: grid; gap: .35rem }
