pub fn bucket_count(index: Index) -> Size { index.buckets.size }
