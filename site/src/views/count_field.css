input { min-width: 0; text-align: end; }
