.open-codebook { padding: 0; border: 0 }
