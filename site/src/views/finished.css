.finished { justify-items: center; align-items: center; padding-block: 2.5rem; text-align: center; }
